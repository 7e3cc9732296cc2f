// The buttons that act on the whole plan.
import icons { Icon }
import uploads
import widgets/menus
import ../rules/examples { Example }
import ../state
import ../transfer

pub view Toolbar() {
  <div class="row toolbar">
    <button
      class="ghost icon"
      aria-label="Undo"
      data-tip="Undo"
      disabled={not state.can_undo}
      on.click={state.undo()}
    >
      <Icon name={icons.undo_2}/>
    </button>
    <button
      class="ghost icon"
      aria-label="Redo"
      data-tip="Redo"
      disabled={not state.can_redo}
      on.click={state.redo()}
    >
      <Icon name={icons.redo_2}/>
    </button>
    <menus.Menu class="ghost" aria-label="Start from">
      view label() { "Start from" <Icon name={icons.chevron_down}/> }
      for example in Example.all {
        <menus.MenuItem on.click={transfer.open_example(example)}>{example.title}</menus.MenuItem>
      }
    </menus.Menu>
    <uploads.FileButton
      class="ghost"
      aria-label="Open a file"
      accept=".json"
      multiple={false}
      on.files={for file in value { transfer.open_file(file) }}
    >
      <Icon name={icons.folder_open}/><span class="wide-only">"Open"</span>
    </uploads.FileButton>
    <button class="ghost" aria-label="Download" on.click={transfer.download()}>
      <Icon name={icons.download}/><span class="wide-only">"Download"</span>
    </button>
    <button aria-label="Copy link" on.click={transfer.copy_link()}>
      <Icon name={icons.share_2}/><span class="wide-only">"Copy link"</span>
    </button>
  </div>
}
