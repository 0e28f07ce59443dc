// Refuses a new name or skill that has a hidden character. Name and Skill can't do that, since what
// was saved with one still has to load, and a director still has to be able to refer to it.
import json
import unicode
import server/http { Later }
import ./refusals

// Reads a body that adds names or skills. It looks at the JSON first, so that the refusal gives the
// character's code even if its type would refuse the text too, as for a space at the end.
pub fn read<T: http.Input>(sent: Later<json.Doc>, body: Later<T>) -> T {
  doc = sent.read() catch unreadable {
    _ = body.read()  // Its refusal of bad JSON is better, since that names the field.
    fail unreadable
  }

  refuse_hidden(doc.root(), is_skill: false)
  body.read()
}

// Every text is judged as a name, unless it's in a list of `skills`.
// allow(may-not-terminate): it walks a parsed document, whose values are at most 100 levels deep.
fn refuse_hidden(node: json.Node, is_skill: Bool) {
  match node.value() {
    :text(text) => for c in text.chars {
      if is_hidden(c, is_skill) {
        fail refusals.hidden_character(node.error("is hidden").path, c)
      }
    }
    :list(items) => for item in items { refuse_hidden(item, is_skill) }
    :object(members) => for member in members {
      refuse_hidden(member.value, is_skill: member.name == "skills")
    }
    else => {}
  }
}

fn is_hidden(c: Char, is_skill: Bool) -> Bool {
  match unicode.category(c) {
    :control => true
    :format => is_skill and c is not '\u{200c}' | '\u{200d}'  // Some languages need these joiners.
    else => is_skill and c.is_space() and c != ' '
  }
}
