// Says whether one download has a satellite's frames from both sides of a silence.
import ./frames { Frame }

data Span { from: Moment, to: Moment }

// Each download's span, unless it's inside an earlier one. So both ends are in order.
pub type Spans { widest: List<Span> }

// A frame counts at its time in the preview, and not at the time that each download gave it.
fn span_of_each_download(all: [Frame]) -> List<Span> {
  var by_file = Map<Size, Span>()
  for frame in all {
    time = frame.time()
    for sighting in frame.sightings {
      edit span = by_file.get_or_insert(sighting.file, Span { from: time, to: time })
      span.from = min(span.from, time)
      span.to = max(span.to, time)
    }
  }

  by_file.values()
}

pub fn Spans.new(all: [Frame]) -> Spans {
  var widest = List<Span>()
  for span in span_of_each_download(all).sorted_by(each => each.from) {
    if widest.last() is some(last) and span.to <= last.to { continue }
    widest.push(span)
  }

  Spans { widest }
}

pub fn Spans.reach_both(self, from: Moment, to: Moment) -> Bool {
  begun = @widest.partition_point(span => span.from <= from)
  begun > 0 and to <= @widest[begun - 1].to
}

// The earliest time from which a download reaches this one.
pub fn Spans.earliest_reaching(self, to: Moment) -> Moment? {
  @widest.get(@widest.partition_point(span => span.to < to))?.from
}
