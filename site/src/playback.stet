// What's playing at one frame of the film.
import ./cuts { Cut }
import ./footage
import ./tracks { Track }

// `source_frame` is none if the cut's source timecodes make no sense. A layer that `is_leaving`
// has passed its end, and is running on underneath a transition.
pub data Layer { key line: Size, cut: Cut, source_frame: Int?, is_leaving: Bool }

// The shots that are leaving come first.
pub fn layers(placed: [Cut], track: Track, frame: Int) -> List<Layer> {
  // A frame that the monitor shows is never thrown away, unless its row lists too few.
  claim every layer in result {
    if layer.source_frame is some(shown) and not is_short(layer.cut) {
      footage.needs(layer.cut, 0, shown.floor_mod(layer.cut.timing.source_rate.per_day()))
    }
  }

  var found = List<Layer>()
  for cut in placed {
    span = cut.timing.record else continue
    if span.start <= frame < span.end + cut.tail and cut.event.tracks.has(track) {
      source_frame = source_at(cut, frame - span.start)
      found.push(Layer { line: cut.event.line, cut, source_frame, is_leaving: frame >= span.end })
    }
  }

  found.sorted_by(layer => not layer.is_leaving)
}

spec fn is_short(cut: Cut) -> Bool {
  cut.event.speed is none
    and cut.timing.source is some(source)
    and cut.timing.record is some(record)
    and source.end - source.start < record.end - record.start
}

fn source_at(cut: Cut, offset: Int) -> Int? {
  proved require cut.timing.record is some(record)
    and 0 <= offset < record.end - record.start + cut.tail
  claim if result is some(shown) and not is_short(cut) {
    footage.needs(cut, 0, shown.floor_mod(cut.timing.source_rate.per_day()))
  }

  source = try cut.timing.source
  speed = cut.event.speed else return source.start + offset
  rate = cut.timing.source_rate
  (try speed.entry.label.frame(rate)) + offset * speed.thousandths / (rate.per_second * 1000)
}

// How much of a shot has come through its transition, from 0 to 1.
pub fn Layer.opacity(self, frame: Int) -> F64 {
  blended = @cut.event.transition.blended_frames()
  offset = frame - (@cut.timing.record?.start else frame)
  if offset >= blended { 1.0 } else { F64(offset + 1) / F64(blended + 1) }
}

// The frames at which a track's shots start and stop.
pub fn edit_points(placed: [Cut], track: Track) -> List<Int> {
  placed
    .filter(cut => cut.event.tracks.has(track))
    .filter_map(cut => cut.timing.record)
    .flat_map(span => [span.start, span.end])
    .sorted()
}
