// Compares every shard that's sent with a plain model, which has no index.
import server/scenarios { Reply, TestClient, power_loss, start }
import /src/main { with_server }
import /src/shard { Shard }
import ./helpers { Few, build_job, shard_for, upload }

with scenarios

// Few words and paths, so that one upload often edits or removes what another added.
table Word | text: Str {
  three    | "and"
  longer   | "android"
  other    | "ant"
  accented | "añadir"
}

data ModelSection { heading: Word, body: Few<Word> }
data ModelPage { title: Word, sections: Few<ModelSection> }
type ModelSite = [ModelPage?; 3]
type Action = send(ModelSite) | send_refused(ModelSite) | restart

fn ModelPage.html(self) -> Text {
  var html = "<title>{@title.text}</title>"
  for at, section in @sections {
    html.add(
      "<h2 id=é{at}>{section.heading.text}</h2>{section.body.map(it => copy it.text).join(" ")}"
    )
  }

  html
}

fn upload_model(job: TestClient, model: ModelSite, more: [(Str, Str)]) -> Reply {
  var files = List<(Text, Text)>()
  for number, slot in model {
    if slot is some(page) { files.push(("/{number}", page.html())) }
  }

  upload(job, files.map(it => (it.0[..], it.1[..])) + more)
}

// Returns a line for each term under `key` and each result that it should show, with no index.
fn expected_results(model: ModelSite, key: Str) -> Set<Text> {
  var written = List<(Word, Text)>()
  for number, slot in model {
    page = slot else continue
    written.push((page.title, "/{number}# {page.title.text}: "))
    for at, section in page.sections {
      result = "/{number}#é{at} {page.title.text}: {section.heading.text}"
      for word in [section.heading] + section.body { written.push((word, copy result)) }
    }
  }

  var lines = Set<Text>()
  for (word, result) in written {
    var term = ""
    for letter in word.text.chars {
      term.push_char(letter)
      if term.starts_with(key) { lines.add("{term} {result}") }
    }
  }

  lines
}

fn results_in(listing: Shard) -> List<Text> {
  var lines = List<Text>()
  for term, numbers in listing.terms {
    for number in numbers {
      place = listing.places[number]
      page = listing.pages[place.page]
      lines.push("{term} {page.path}#{place.anchor} {page.title}: {place.heading}")
    }
  }

  lines
}

test "after any uploads and restarts, every shard has the last site's results and no others" (
  first: ModelSite,
  actions: Few<Action>,
) {
  with_server(() => {
    job = build_job()
    var model: ModelSite = [none, none, none], build_id = ""
    for action in [Action.send(first)] + actions {
      match action {
        :send(next) => {
          build_id = upload_model(job, next, []).text_at("build")
          model = next
        }
        :send_refused(next) => expect upload_model(job, next, [("bad", "ant")]).status() == 400
        :restart => {
          power_loss()
          start([])
        }
      }

      for key in ["and", "ant", "aña"] {
        listing = shard_for(key)
        expected = expected_results(model, key)
        expect listing.build == build_id and listing.key == key
        expect listing.scores.keys() == listing.terms.keys()
        expect listing.terms.all((term, numbers) => listing.scores[term].size == numbers.size)
        expect results_in(listing).sorted() == expected.keys().sorted()
        expect listing.pages.all(page => expected.any(line => line.contains(" {page.path}#")))
      }
    }
  })
}
