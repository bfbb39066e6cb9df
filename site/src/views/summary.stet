// The week at a glance, for Friday's ending.
import fields
import extra/data_table
import ../rules/honors { Honor }
import ../rules/journey { Journey }
import ../rules/timetable { clock_text }

data Row { day: Text, train: Text, honors: Text, record: Text }
Row is fields.Fields

fn row_for(journey: Journey) -> Row {
  (train, record) = (journey.train(), journey.record())
  earned = Honor.all.filter(honor => honors.is_earned(honor, journey)).map(honor => honor.title)
  Row {
    day: journey.day().title,
    train: "{clock_text(train.leaves)}{if train.is_in_time() { "" } else { ", late" }}",
    honors: if earned.is_empty() { "None" } else { earned.join(", ") },
    record: "Proved right {record.justified}, cried wolf {record.false_alarms}",
  }
}

pub view Summary(days: List<Journey>) {
  live columns = [
    data_table.column("day", "Day", sortable: false),
    data_table.column("train", "Train", sortable: false),
    data_table.column("honors", "Honors", sortable: false, cell_class: "won"),
    data_table.column("record", "Record", sortable: false),
  ]
  live table = data_table.table(days.map(row_for), row => row.day, @columns)

  <data_table.Table table={@table} label="The week" class="summary"/>
}
