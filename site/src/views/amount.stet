// A field for reais. It reads what a file's cell may have, such as R$ 1.518,00, which a field
// that's tied straight to a number would refuse.
import ../desk
import ../files/cells
import ../rules/person { Income }

pub view AmountField(edit amount: Income?, ...input) {
  var typed = @amount.map(it => desk.file_style().amount(it)) else ""

  <input
    inputmode="decimal"
    aria-invalid={if @amount is none and not @typed.is_blank() { "true" }}
    value={edit @typed}
    on.input={@amount = cells.income(@typed.trim())}
    ...
  />
}
