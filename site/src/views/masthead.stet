import icons { Icon }
import widgets/tabs
import widgets/toasts
import ../commands
import ../replacing
import ../rules/design { Design }
import ../rules/panel { Panel }
import ../stage { Stage }
import ../workbench
import ./files { FileButtons }
import ./replace_dialog { ReplaceDialog }
import ./word_dialog { WordDialog }

pub view Masthead() {
  var is_typing = false

  <header class="masthead">
    <h1>"Square Kufic Workbench"</h1>
    <tabs.Tabs
      id="stages"
      aria-label="Views"
      items={Stage.all}
      selected={stage.current}
      on.select={stage.open(value)}
    >
      view label(item) { {item.label} }
    </tabs.Tabs>
    <div class="row end">
      <button on.click={@is_typing = true}><Icon name={icons.type}/>"Type a word"</button>
      <button on.click={start_blank()}><Icon name={icons.grid_3x3}/>"Blank grid"</button>
      <FileButtons/>
      <button
        class="ghost icon"
        aria-label="Help"
        data-tip="Help"
        on.click={commands.show_help(true)}
      >
        <Icon name={icons.circle_question_mark}/>
      </button>
    </div>
  </header>
  if @is_typing { <WordDialog on.close={@is_typing = false}/> }
  if replacing.question is some(source) { <ReplaceDialog source={source}/> }
}

action start_blank() {
  skip if running

  if not await replacing.replace_with(Design(Panel(19, 11)), :blank) { return }
  workbench.choose_tool(:brush(:ink))
  stage.open(:draw)
  toasts.show("Here's a blank grid. Undo brings back your last design.")
}
