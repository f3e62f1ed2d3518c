// Finds a project's calendars, crews and tasks by name, and refuses a name that's repeated or
// unknown.

import ./project { Problem, Project }
import ./refusals { has_mistake }

// Each map gives a name's index in the project.
pub data Names { calendars: Map<Str, Size>, crews: Map<Str, Size>, tasks: Map<Str, Size> }

pub spec fn Names.are_those_of(self, project: Project) -> Bool {
  is_index_of(@calendars, project.calendars.map(each => each.name[..]))
    and is_index_of(@crews, project.crews.map(each => each.name[..]))
    and is_index_of(@tasks, project.tasks.map(each => each.name[..]))
}

pub fn Names.of(project: Project) -> Names {
  claim if fails problem { has_mistake(project, problem) }
  claim if succeeds { result.are_those_of(project) }

  calendars = index_of(project.calendars.map(each => each.name[..])) catch Repeated { name } {
    fail Problem.duplicate_calendar(name)
  }

  crews = index_of(project.crews.map(each => each.name[..])) catch Repeated { name } {
    fail Problem.duplicate_crew(name)
  }

  tasks = index_of(project.tasks.map(each => each.name[..])) catch Repeated { name } {
    fail Problem.duplicate_task(name)
  }

  Names { calendars, crews, tasks }
}

pub fn Names.calendar(self, name: Str) -> Size {
  @calendars.get(name) else fail Problem.unknown_calendar(name)
}

pub fn Names.crew(self, name: Str) -> Size { @crews.get(name) else fail Problem.unknown_crew(name) }
pub fn Names.task(self, name: Str) -> Size { @tasks.get(name) else fail Problem.unknown_task(name) }

type Repeated { name: Text }

fn index_of(names: [Str]) -> Map<Str, Size> fails Repeated {
  claim if succeeds { is_index_of(result, names) }
  claim if fails Repeated { name } {
    any j, later in names {
      later == name and any i in 0..j { names[i] == name }
    }
  }

  var indexes = Map<Str, Size>()
  indexes.reserve(names.size)
  for index, name in names {
    invariant every each, at in indexes { at < index and names[at] == each }

    if indexes.has(name) { fail Repeated { name } }
    indexes[name] = index
  }

  indexes
}

// Whether the map has each of the names with its index, and nothing else.
spec fn is_index_of(indexes: Map<Str, Size>, names: [Str]) -> Bool {
  (every index, name in names { indexes.get(name) == index })
    and every name, index in indexes { index < names.size and names[index] == name }
}
