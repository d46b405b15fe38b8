import icons { Icon }
import widgets/dialog

// A wide dialog with a title, for something that's read and then closed.
pub view Booklet(title: Str, on.close, children: view()) {
  <dialog.Dialog class="booklet" aria-label={title} on.close={on.close()}>
    <header>
      <h2>{title}</h2>
      <button class="ghost icon" aria-label="Close" on.click={on.close()}>
        <Icon name={icons.x}/>
      </button>
    </header>
    <div class="stack">children()</div>
  </dialog.Dialog>
}
