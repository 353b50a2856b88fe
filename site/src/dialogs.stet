// Which form is open, if any.
import ./rules/history { Finding }

pub type Form = visit(patch: Int, finding: Finding) | new_patch | edit_patch(Int)

pub var form: Form? = none

pub fn open(next: Form) { @form = next }

pub fn close() { @form = none }
