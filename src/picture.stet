// What an SVG document is made of, read a byte at a time. Only claims use this. It takes from
// markup.stet where the paths and the svg tags are, and which markup is refused.

part proofs/picture

import ./drawing { Stroke }
import ./markup { Place }
import ./notation

pub spec type Part = byte(u8) | path(List<Stroke>)

// Each byte outside the paths and the strokes of each path, in order, or none if it's refused.
pub spec fn of(text: [u8]) -> List<Part>? {
  reader = try so_far(text)
  if reader.place is :text(:content) and reader.open_svgs == 0 { reader.parts } else { none }
}

pub spec fn so_far(text: [u8]) -> Reader? { Reader {}.read(text) }

pub spec data Reader {
  place: Place = markup.start,
  open_svgs: Int = 0,
  parts: List<Part> = [],
  path: List<u8> = [],  // the one that's being read, put on one line
}

pub spec fn Reader.read(self, text: [u8]) -> Reader? {
  last = text.last() else return self
  (try @read(text[..text.size - 1])).then(last)
}

pub spec fn Reader.then(self, byte: u8) -> Reader? {
  place = @place.then(byte)
  if place is :refused(_) { return none }

  open_svgs = max(@open_svgs + @place.svgs_opened_by(byte), 0)
  match (@place, place) {
    (:path(_), :path(_)) => @add_to_path(place, if byte == '\n' { ' ' } else { byte })
    (:reference(_, _), _) | (_, :reference(_, _)) => @add_to_path(place, ' ')
    (:path(_), _) => Reader {
      place,
      open_svgs,
      parts: @parts + [:path(try drawing.of(@path)), :byte(byte)],
    }
    else => Reader { place, open_svgs, parts: @parts + [:byte(byte)] }
  }
}

spec fn Reader.add_to_path(self, place: Place, byte: u8) -> Reader? {
  path = @path + [byte]
  if drawing.so_far(path) is none { none } else { Reader { ..self, place, path } }
}
