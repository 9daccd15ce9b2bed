pub view Legend() {
  <ul class="legend" aria-label="Key">
    <li class="key-stretchy"><span class="swatch"></span>"May stretch"</li>
    <li class="key-fixed"><span class="swatch"></span>"Fixed"</li>
    <li class="key-protected"><span class="swatch"></span>"Protected"</li>
    <li class="key-suggested"><span class="swatch"></span>"Suggested"</li>
  </ul>
}
