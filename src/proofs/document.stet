part of document

// Whether the output reads as the input does, apart from a path that hasn't ended yet.
spec fn Document.agrees_with(self, reader: Reader) -> Bool {
  reader.place == @progress.place
    and reader.open_svgs == @progress.open_svgs
    and @progress.open_svgs >= 0
    and @progress.place is not :refused(_)
    and @path.is_in_step()
    and @path.input == reader.path
    and not reader.path.has('\n')
    and drawing.so_far(reader.path) is not none
    and @passed_on + @bytes == @before_path + @path.passed_on()
    and match @progress.place {
      :path(quote) | :reference(quote, _) => {
        picture.so_far(@before_path) == Reader { ..reader, place: :path(quote), path: [] }
      }
      else => picture.so_far(@before_path) == reader and reader.path == [] and @path.output() == []
    }
}
