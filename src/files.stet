// Finds and reads the documents that the command line names.
import cli
import io
import ./documents { Document }
import ./fields { Unreadable }
import ./ubl

pub type Contents = document(Document) | unreadable(reason: Text)
pub data Source { name: Text, contents: Contents }

fn load(path: Path) -> Contents {
  document = ubl.parse(io.read(path)) catch e {
    return match e {
      Unreadable(problem) => :unreadable(problem.reason)
      io.Error(problem) => :unreadable("{problem.reason}")
    }
  }

  :document(document)
}

// A folder stands for every .xml file in it or below it. A link is tried whatever its name, so that
// one to a folder of bills is reported instead of being passed over.
pub fn load_all(operands: [cli.File]) -> List<Source> {
  var sources = List<Source>()
  for operand in operands {
    path = operand.path()
    stat = io.stat(path) else fail io.error(path, :missing)
    if stat.kind is not :folder {
      sources.push(Source { name: operand.text(), contents: load(path) })
      continue
    }

    for entry in io.walk(path, enter: _ => true) {
      is_xml = entry.stat.kind is :file and entry.name.lower_ascii().ends_with(".xml")
      if is_xml or entry.stat.kind is :link {
        name = "{operand.text().trim_suffix("/")}/{entry.name}"
        sources.push(Source { name, contents: load(entry.path) })
      }
    }
  }

  sources
}
