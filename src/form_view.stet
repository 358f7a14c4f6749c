// Shows the open form over the drawing, and takes its keys.
import extra/term_ui as ui
import extra/tui { Run, Style }
import ./app { App }
import ./form { Form }
import ./styles { bad, faint }
import ./wording

const dialog_width = 60

// Returns the columns in which the form's two sides are drawn. A dialog is centred on the screen.
pub fn sides(state: App, screen_columns: Int) -> List<Int> {
  if state.draft is none { return [] }

  left = (screen_columns - dialog_width) / 2
  [left, left + dialog_width - 1]
}

pub fn show(edit state: App) {
  draft = state.draft else return
  ui.dialog("form", wording.name(draft.plan, draft.form.item), width: :fixed(dialog_width), () => {
    for i, field in draft.form.fields { field_row(draft.form, i, field) }
    ui.text(draft.form.complaint, style: bad)
    ui.label("↑↓ field  Enter keep  Esc cancel", style: faint)

    if edit state.draft is some(open) { handle_form_keys(edit open.form) }
    if ui.is_pressed(:enter) { state.submit_form() }
    if ui.is_pressed(:escape) { state.draft = none }
  })
}

fn field_row(sheet: Form, i: Size, field: form.Field) {
  is_current = i == sheet.at
  (value, unit) = match field.entry {
    :swing => ("← {field.text} →", "")
    :gradient => (field.text, "")
    else => (field.text, " mm")
  }

  ui.styled_text(
    runs: [
      Run { text: (if is_current { "> " } else { "  " }) + field.label.pad_end(26) },
      Run {
        text: value,
        style: Style { reverse: is_current and sheet.is_untouched, bold: is_current },
      },
      Run { text: if is_current and not sheet.is_untouched { "_" } else { "" } },
      Run { text: unit, style: faint },
    ],
    wraps: false,
  )
}

fn handle_form_keys(edit sheet: Form) {
  ui.intercept_keys(event => {
    match event {
      :key(:char(char), :plain) => sheet.type_char(char)
      :paste(text) => for char in text.trim().chars { sheet.type_char(char) }
      else => return false
    }

    true
  })

  if ui.is_pressed(:backspace) { sheet.erase_char() }
  if ui.is_pressed(:down) or ui.is_pressed(:tab) { sheet.move(1) }
  if ui.is_pressed(:up) or ui.is_pressed(:tab, mods: :shift) { sheet.move(-1) }
  if ui.is_pressed(:right) { sheet.choose(1) }
  if ui.is_pressed(:left) { sheet.choose(-1) }
}
