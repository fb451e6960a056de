// Lays a report's headings and cells out as lines and columns.
part of report

const load_columns: List<unicode.Align> = [:left, :right, :right, :right]
const odds_columns: List<unicode.Align> = [:left, :right, :right]
const outcome_columns: List<unicode.Align> = [:left, :right, :right, :left, :right]

pub fn Report.text(self) -> Text {
  var sections: List<Text> = [@busiest_hour.text(load_columns)]
  if @asked is some(asked) { sections.push(asked.text(odds_columns)) }
  sections.push(@smallest.text(odds_columns))
  if @every_hour is some(every_hour) { sections.push(every_hour.text()) }
  sections.join("\n")
}

fn PeriodReport.text(self) -> Text {
  var sections = List<Text>()
  if @asked is some(asked) { sections.push(asked.text(outcome_columns)) }
  sections.push(@smallest.text(outcome_columns))
  if @first_miss is some(first_miss) { sections.push(first_miss.text(load_columns)) }
  sections.join("\n")
}

fn Section.text(self, alignments: [unicode.Align]) -> Text {
  @heading + unicode.format_table(@rows, alignments) + @footer
}
