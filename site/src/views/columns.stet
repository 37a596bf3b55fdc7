// The four columns that every table of plans has.
import extra/data_table { Column, column }

// `field_for` says where a row holds the figure of that name.
pub fn figure_columns(field_for: fn(Str) -> Text, sortable: Bool = true) -> List<Column> {
  [
    column(field_for("fuel"), "Fuel, g", sortable: sortable),
    column(field_for("kept"), "Kept", sortable: sortable),
    column(field_for("lost"), "Lost", sortable: sortable),
    column(field_for("protected_lost"), "Protected lost", sortable: sortable),
  ]
}
