// The drawing tools, and their keyboard shortcuts.
import icons { Icon }
import widgets/shortcuts { Command }
import ../../share/plan { all_listed }
import ./editor { editor, Tool }

pub type Shortcut = choose(Tool) | undo | redo | save

pub fn commands() -> List<Command<Shortcut>> {
  Tool.all.map(tool => Command { id: Shortcut.choose(tool), label: tool.title, keys: tool.keys })
    + [
      Command { id: Shortcut.undo, label: "Undo", keys: "mod+z" },
      Command { id: Shortcut.redo, label: "Redo", keys: "mod+shift+z" },
      Command { id: Shortcut.save, label: "Save", keys: "mod+s" },
    ]
}

pub view Toolbar(editor: editor, is_saving: Bool, on.save) {
  <div class="row toolbar screen-only">
    <div class="segmented" role="group" aria-label="Tool">
      for tool in Tool.all {
        <button
          aria-pressed={editor.tool == tool}
          aria-label={tool.title}
          data-tip={tip(tool)}
          data-tip-keys={tool.keys.upper_ascii()}
          on.click={editor.choose(tool)}
        >
          <ToolIcon tool={tool}/>
          <span>{tool.title}</span>
        </button>
      }
    </div>
    <div class="row steps">
      <button
        class="ghost icon"
        aria-label="Undo"
        data-tip="Undo"
        disabled={not editor.can_undo}
        on.click={editor.undo()}
      >
        <Icon name={icons.undo_2}/>
      </button>
      <button
        class="ghost icon"
        aria-label="Redo"
        data-tip="Redo"
        disabled={not editor.can_redo}
        on.click={editor.redo()}
      >
        <Icon name={icons.redo_2}/>
      </button>
    </div>
    <div class="row end">
      if editor.unsaved.is_empty() {
        <span class="muted">"All saved"</span>
      } else {
        <button class="ghost" on.click={editor.revert()}>"Revert"</button>
        <button
          class="primary"
          disabled={is_saving or not editor.clashes.is_empty()}
          on.click={on.save()}
        >
          "Save {editor.change_count.with_noun("change", "changes")}"
        </button>
      }
    </div>
  </div>
  if not editor.clashes.is_empty() {
    <div class="alert warning row screen-only" role="alert">
      <p>"Someone else has changed {all_listed(editor.clashes)} since you drew there."</p>
      <button class="small end" on.click={editor.keep_mine()}>"Keep mine"</button>
      <button class="small" on.click={editor.use_theirs()}>"Use theirs"</button>
    </div>
  }
}

table tip(tool: Tool) -> Str {
  :pick => "Pick a booth"
  :join => "Drag to join squares into one booth"
  else  => "Click or drag to draw"
}

view ToolIcon(tool: Tool) {
  match tool {
    :pick => <Icon name={icons.mouse_pointer_2}/>
    :booth => <Icon name={icons.store}/>
    :join => <Icon name={icons.combine}/>
    :aisle => <Icon name={icons.footprints}/>
    :pillar => <Icon name={icons.cylinder}/>
    :exit => <Icon name={icons.door_open}/>
  }
}
