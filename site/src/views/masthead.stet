// The title, and the commands that act on the whole instrument.
import icons { Icon }
import widgets/menus
import ../rules/instrument { Instrument }
import ../rules/presets { Preset }
import ../state/commands
import ../state/links
import ../state/opening
import ../state/shelving
import ../state/solo
import ../state/undoing
import ./controls { PartName }

pub view Masthead() {
  <header class="masthead row">
    <h1>"Grafted Instruments"</h1>
    <Notice/>
    <div class="row end">
      <menus.Menu>
        view label() { "Instruments" <Icon name={icons.chevron_down}/> }
        for preset in Preset.all {
          <menus.MenuItem on.click={opening.open_preset(preset)}>{preset.title}</menus.MenuItem>
        }
        if not shelving.instruments.is_empty() { <hr/> }
        for i, design in reverse shelving.instruments key i {
          <PutAside number={i + 1} design={design}/>
        }
      </menus.Menu>
      <button
        class="ghost icon"
        aria-label="Undo"
        data-tip="Undo"
        disabled={not undoing.can_go_back}
        on.click={undoing.go_back()}
      >
        <Icon name={icons.undo_2}/>
      </button>
      <button
        class="ghost icon"
        aria-label="Redo"
        data-tip="Redo"
        disabled={not undoing.can_go_forward}
        on.click={undoing.go_forward()}
      >
        <Icon name={icons.redo_2}/>
      </button>
      <button
        class="ghost icon"
        aria-label="Copy a link"
        data-tip="Copy a link"
        on.click={links.copy_link()}
      >
        <Icon name={icons.link}/>
      </button>
      <button
        class="ghost icon"
        aria-label="Help"
        data-tip="Help"
        on.click={commands.show_help(true)}
      >
        <Icon name={icons.circle_question_mark}/>
      </button>
    </div>
  </header>
}

view PutAside(number: Int, design: Instrument) {
  title = "Put aside {number}: {design.parts.map(part => part.kind.name).join(", ")}"

  <div class="put-aside" role="group">
    <menus.MenuItem on.click={opening.reopen(design)}>{title}</menus.MenuItem>
    <menus.MenuItem aria-label="Delete {title}" on.click={shelving.ask_to_delete(design, title)}>
      <Icon name={icons.trash_2}/>
    </menus.MenuItem>
  </div>
}

// A solo takes the tagline's place.
view Notice() {
  <div class="notice">
    if solo.part is none {
      <p class="muted tagline">"Join them with springs, and they shake one another."</p>
    }
    <p role="status">
      if solo.part is some(part) { "Only " <PartName part={part}/> " is heard" }
    </p>
    if solo.part is not none {
      <button class="small" on.click={solo.end()}>"Hear all"</button>
    }
  </div>
}
