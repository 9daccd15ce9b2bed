// Keeps the grid still. If the page got shorter while it's scrolled to its foot, as it does when a
// listed fault is erased, the grid would slide down. So a press on the grid props the page open as
// far as it's then scrolled, and the prop gives way as the student scrolls up or resizes.
import browser
import ./holding
import ./measuring

pub view Strut() {
  var length = 0.0

  task prop_open {
    run while holding.holder is :pointer(press)

    @length = press.scrolled_to()
  }

  fn give_way() {
    window.on_scroll(_ => @length = min(@length, measuring.scrolled_to()), capture: true)
    window.on_resize(_ => @length = 0.0)
  }

  // It hangs from the top of the desk and takes no room, but the page can be scrolled to its end.
  <div
    style.position="absolute"
    style.top="0"
    style.width="1px"
    style.height="{@length}px"
    style.visibility="hidden"
    on.mount={give_way()}
  ></div>
}
