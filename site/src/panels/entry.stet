// One line of a `<dl class="accounts">`.
import ../words

pub view Entry(label: Str, amount: Int, is_total: Bool = false) {
  <div class.total={is_total}>
    <dt>{label}</dt><dd>{words.amount(amount)}</dd>
  </div>
}
