// A station's side of the protocol, written from README.md.

pub fn request(
  satellite: Str,
  station: Str,
  time: Int,
  size: Size = 1200,
  id: u32 = 7,
) -> List<u8> {
  var bytes = copy "APQ1".bytes
  bytes.put_be32(id)
  bytes.put_be64(u64(time))
  for name in [satellite, station] {
    bytes.push(u8(name.size))
    bytes.extend(name)
  }

  bytes.grow_to(size, 0)
  bytes
}
