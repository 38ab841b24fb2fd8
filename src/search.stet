// Looks for the fewest files that meet every need, and among those the fewest bytes.
//
// That's set cover, which is hard in general. But a download only overlaps those from about the
// same time. So this goes through the needs in order of time, and keeps the cheapest way to get
// there for each choice of the files that are still open, meaning that a later need names them.
import graph
import ./cover { Need }

// This many candidates hold every choice of 10 open files. With more open at once, the dearest
// candidates are dropped, and the answer may not be the very best.
const usual_width = 1024

// A chosen file that no later need names. Candidates share these, as a linked list.
data Closed { file: Size, previous: Size? }

data Candidate { open: List<Size> = [], last_closed: Size? = none, files: Int = 0, bytes: Int = 0 }

type Search { width: Size, candidates: List<Candidate> = [Candidate {}], closed: List<Closed> = [] }

fn Candidate.meets(self, need: Need) -> Bool { @open.any(file => need.has(file)) }

fn Candidate.plus(self, file: Size, size: Size) -> Candidate {
  var open = @open + [file]
  open.sort()
  Candidate { open, last_closed: @last_closed, files: @files + 1, bytes: @bytes + size }
}

// Of the candidates with the same open files, only the cheapest can lead to the best answer.
fn Search.keep_cheapest(edit self) {
  @candidates.sort_by(candidate => (candidate.files, candidate.bytes))
  var seen = Set<List<Size>>()
  width = @width
  @candidates.retain(candidate => seen.size < width and seen.add(candidate.open))
}

fn Search.meet(edit self, need: Need, sizes: [Size]) {
  if @candidates.all(candidate => candidate.meets(need)) { return }
  for candidate in take replace(edit @candidates, []) {
    if candidate.meets(need) {
      @candidates.push(candidate)
    } else {
      for file in need { @candidates.push(candidate.plus(file, sizes[file])) }
    }
  }

  @keep_cheapest()
}

fn Search.close(edit self, file: Size) {
  for edit candidate in @candidates {
    at = candidate.open.find(file) else continue
    _ = candidate.open.remove(at)
    @closed.push(Closed { file, previous: candidate.last_closed })
    candidate.last_closed = @closed.size - 1
  }

  @keep_cheapest()
}

// Puts together the needs that are linked by shared files, and otherwise keeps their order. Passes
// of two satellites at the same time then don't multiply each other's candidates.
fn group_linked(edit needs: List<Need>, file_count: Size) {
  var linked = graph.UnionFind.new()
  for need in needs {
    for file in need { _ = linked.union(need[0], file) }
  }

  labels = linked.labels(file_count)
  needs.sort_by_int(need => labels[need[0]])
}

// Returns whether to keep each file. The needs should be in order of time.
pub fn cheapest(
  needs: [Need],
  held: [Bool],
  sizes: [Size],
  width: Size = usual_width,
) -> List<Bool> {
  require sizes.size == held.size and width > 0

  var chosen = copy held
  for need in needs {
    if need is [only] { chosen[only] = true }
  }

  var unmet = needs.filter(need => not need.any(file => chosen[file]))
  group_linked(edit unmet, held.size)
  var last_need = List.filled(held.size, 0)
  for at, need in unmet {
    for file in need { last_need[file] = at }
  }

  var search = Search { width }
  for at, need in unmet {
    search.meet(need, sizes)
    for file in need {
      if last_need[file] == at { search.close(file) }
    }
  }

  // Every file is closed by now, so just the cheapest candidate is left.
  var next = search.candidates[0].last_closed
  while next is some(at) {
    chosen[search.closed[at].file] = true
    next = search.closed[at].previous
  }

  chosen
}
