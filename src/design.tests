import ./rehearsal
import ./samples { office, schedule_of, wall_with }

test "a damaged design is judged or refused, and never panics" (position: u16, new_byte: u8?) {
  var bytes = wall_with(["move 5s 9 + 2 x, y cw", "spin 9s cw 1", "land 5s"]).into_bytes()
  index = Int(position) % bytes.size
  if new_byte is some(byte) { bytes[index] = byte } else { bytes.truncate(index) }
  design = Design.read(bytes.utf8_lossy()) catch _ { return }
  _ = rehearsal.judge(design, 0)
}

test "a damaged schedule is read or refused, and never panics" (position: u8, new_byte: u8?) {
  var bytes =
    schedule_of(["12:00 noon", "22:00-06:00 every 15 wave back", "0:00-23:59 plain"]).into_bytes()
  index = Int(position) % bytes.size
  if new_byte is some(byte) { bytes[index] = byte } else { bytes.truncate(index) }
  _ = Design.read(office + bytes.utf8_lossy()) catch _ { return }
}
