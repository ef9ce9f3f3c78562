// What follows from a layout's claims.
part of layout

pub proof fn Layout.names_are_unique(self, scope: Scope, at: Int) {
  spec fields = @fields_in(scope)

  require 0 <= at < fields.size

  claim every other, field in fields { (field.name == fields[at].name) == (other == at) }
  claim fields.find_where(field => field.name == fields[at].name) == some(at)
}
