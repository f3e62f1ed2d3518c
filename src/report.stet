// Writes a schedule for a person to read.
pub module

import unicode
import ./project { Project }
import ./schedule { Schedule }

// `schedule` has to be the one that was made from `project`.
pub fn text(project: Project, schedule: Schedule) -> Text {
  "Finish: {schedule.finish}\n\n{task_table(project, schedule)}"
}

fn task_table(project: Project, schedule: Schedule) -> Text {
  var rows: List<List<Text>> = [["Task", "Earliest start", "Earliest finish"]]
  for index, dates in schedule.tasks {
    rows.push([project.tasks[index].name, "{dates.earliest.start}", "{dates.earliest.finish}"])
  }

  unicode.format_table(rows, [])
}
