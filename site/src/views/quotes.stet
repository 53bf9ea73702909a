import ../rules/promise { Promise }
import ../rules/remarks { remark_on }

pub view Quote(promise: Promise) {
  live remark = remark_on(promise)

  <p class="remark">"{@remark.lead} " <q>{@remark.quotation}</q> " {@remark.comment}"</p>
}
