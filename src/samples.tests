// Drives and sizes for tests. They're small and close together, so that generated cases often fill
// a drive or pass its file limit.
import ./drive { Drive }

pub fn drive(
  serial: Str,
  capacity: Int,
  block_size: Int = 1000,
  max_file_size: Int = 1 << 40,
) -> Drive {
  Drive { serial, capacity, block_size, max_file_size }
}

type UpTo40 = Int where 0 <= it <= 40
type Choice = Int where 0 <= it < 3

pub data SampleSize { steps: UpTo40, offset: Choice }
pub fn SampleSize.bytes(self) -> Int { max(@steps * 512 + @offset - 1, 0) }

pub data SampleDrive { size: SampleSize, block: Choice, limit: Choice }

pub fn stock_of(samples: [SampleDrive]) -> List<Drive> {
  List.filled_by(samples.size, at => {
    SampleDrive { size, block, limit } = samples[at]
    drive("D{at}", 4000 + 3 * size.bytes(), [1, 512, 4096][block], [1 << 40, 9000, 2048][limit])
  })
}
