import icons { Icon }
import widgets/dialog

// A wide dialog with a title and a button to close it.
pub view Popup(title: Str, subtitle: Str, on.close, children: view()) {
  <dialog.Dialog class="popup" aria-label={title} on.close={on.close()}>
    <header>
      <hgroup><h2>{title}</h2><p class="muted">{subtitle}</p></hgroup>
      <button class="ghost icon" aria-label="Close" on.click={on.close()}>
        <Icon name={icons.x}/>
      </button>
    </header>
    children()
  </dialog.Dialog>
}
