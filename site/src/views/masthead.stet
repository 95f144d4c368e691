// The title, and the commands that act on the whole instrument.
import icons { Icon }
import widgets/menus
import ../rules/presets { Preset }
import ../state/commands
import ../state/links
import ../state/workshop

pub view Masthead() {
  <header class="masthead row">
    <h1>"Grafted Instruments"</h1>
    <p class="muted wide-only">"Join them with springs, and they shake one another."</p>
    <div class="row end">
      <menus.Menu>
        view label() { "Instruments" <Icon name={icons.chevron_down}/> }
        for preset in Preset.all {
          <menus.MenuItem on.click={workshop.open(preset)}>{preset.title}</menus.MenuItem>
        }
        if not workshop.on_shelf.is_empty() { <hr/> }
        for i, design in reverse workshop.on_shelf key i {
          kinds = design.parts.map(part => part.kind.name).join(", ")
          <menus.MenuItem on.click={workshop.put_on_bench(design)}>
            "Put aside {i + 1}: {kinds}"
          </menus.MenuItem>
        }
      </menus.Menu>
      <button
        class="ghost icon"
        aria-label="Undo"
        data-tip="Undo"
        disabled={not workshop.can_go_back}
        on.click={workshop.go_back()}
      >
        <Icon name={icons.undo_2}/>
      </button>
      <button
        class="ghost icon"
        aria-label="Redo"
        data-tip="Redo"
        disabled={not workshop.can_go_forward}
        on.click={workshop.go_forward()}
      >
        <Icon name={icons.redo_2}/>
      </button>
      <button
        class="ghost icon"
        aria-label="Copy a link"
        data-tip="Copy a link"
        on.click={links.copy_link()}
      >
        <Icon name={icons.link}/>
      </button>
      <button
        class="ghost icon"
        aria-label="Help"
        data-tip="Help"
        on.click={commands.show_help(true)}
      >
        <Icon name={icons.circle_question_mark}/>
      </button>
    </div>
  </header>
}
