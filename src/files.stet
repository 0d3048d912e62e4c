// Finds and reads the documents that the command line names.
import cli
import io
import ./documents { Document }
import ./fields { Unreadable }
import ./ubl

pub type Contents = document(Document) | unreadable(reason: Text)
pub data Source { name: Text, contents: Contents }

fn load(path: Path) -> Contents {
  document = ubl.parse(io.read(path)) catch e {
    return match e {
      Unreadable(problem) => :unreadable(problem.reason)
      io.Error(problem) => :unreadable("{problem.reason}")
    }
  }

  :document(document)
}

// `seen` has each file's device and inode.
data Found { sources: List<Source> = [], seen: Set<(Int, Int)> = Set() }

// A file counts once, under its first name. One that can't be looked up can't be loaded either, and
// is reported there.
fn Found.add(edit self, name: Str, path: Path) {
  stat = io.stat(path) catch _ { none }
  if stat is some(known) and not @seen.add((known.device, known.inode)) { return }
  @sources.push(Source { name, contents: load(path) })
}

// A folder stands for every .xml file in it or below it. A link is tried whatever its name, so that
// one to a folder of bills is reported instead of being passed over.
pub fn load_all(operands: [cli.File]) -> List<Source> {
  var found = Found {}
  for operand in operands {
    path = operand.path()
    stat = io.stat(path) else fail io.error(path, :missing)
    if stat.kind is not :folder {
      found.add(operand.text(), path)
      continue
    }

    for entry in io.walk(path, enter: _ => true) {
      is_xml = entry.stat.kind is :file and entry.name.lower_ascii().ends_with(".xml")
      if is_xml or entry.stat.kind is :link {
        found.add("{operand.text().trim_suffix("/")}/{entry.name}", entry.path)
      }
    }
  }

  found.sources
}
