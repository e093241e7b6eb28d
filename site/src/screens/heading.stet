// A screen's title and the sentence under it. The title takes the focus when the screen appears, so
// that a screen reader starts there and a scrolled page comes back to it.
pub view Heading(title: Str, children: view()) {
  <hgroup>
    <h2 tabindex="-1" autofocus>{title}</h2>
    <p>children()</p>
  </hgroup>
}
