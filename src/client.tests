// A station's side of the protocol, written from README.md.
import cursor
import ./units { Sample }

pub fn request(
  satellite: Str,
  station: Str,
  time: Int,
  size: Size = 1200,
  id: u32 = 7,
  position: (Int, Int)? = none,
) -> List<u8> {
  var bytes = copy (if position is none { "APQ1" } else { "APQ2" }).bytes
  bytes.put_be32(id)
  bytes.put_be64(u64(time))
  if position is some((azimuth, elevation)) {
    bytes.put_be32(u32.wrap(azimuth))
    bytes.put_be16(u16.wrap(elevation))
  }

  for name in [satellite, station] {
    bytes.push(u8(name.size))
    bytes.extend(name)
  }

  bytes.grow_to(size, 0)
  bytes
}

// A pass as a station reads it, with its flags as the one number that's sent.
pub data SentTable { flags: Int, rise: Int, set: Int, samples: List<Sample> }

// Returns the same table, with this much added to each azimuth.
pub fn SentTable.turned_by(self, angle: Int) -> SentTable {
  SentTable {
    ..self,
    samples: @samples.map(sample => Sample { ..sample, azimuth: sample.azimuth + angle }),
  }
}

// Returns the flags, and the first and the last samples.
pub fn SentTable.outline(self) -> (Int, Sample, Sample) {
  (@flags, @samples[0], @samples[@samples.size - 1])
}

pub fn SentTable.sample_after(self, sample: Sample) -> Sample? {
  @samples.get((try @samples.find(sample)) + 1)
}

pub fn read_pass(reply: [u8]) -> SentTable {
  var fields = cursor.new(reply[8..]), samples = List<Sample>()
  expect fields.u8() == 0
  flags = fields.u8()
  count = fields.be16()
  rise = Int(fields.be64())
  set = Int(fields.be64())
  for _ in 0..count {
    samples.push(Sample {
      time: rise + Int(fields.be16()),
      azimuth: Int(i32.wrap(fields.be32())),
      elevation: Int(i16.wrap(fields.be16())),
    })
  }

  expect fields.is_at_end() and flags < 16
  SentTable { flags, rise, set, samples }
}
