// Files that are written once, as a run of blocks. Each block is one encoded value.
import bytes { Bytes }
import crc
import io

const buffer_bytes = 1 << 16

// Where a block is. Its checksum is kept here and not beside it, so that an intact block from
// another place or another file is noticed too.
pub data Block { at: Size, size: Size, checksum: u32 }

pub data Damaged { file: Text }

pub Damaged is Shown {
  fn text(self) -> Text { "{@file} is damaged" }
}

pub type Writer { file: io.File, buffer: List<u8> = [], written: Size = 0 }

// Starts a file, in place of any that an unfinished run left under that name.
pub fn Writer.create(folder: io.Folder, name: Str) -> Writer {
  file = folder.open_to_write(name)
  file.resize(0)
  Writer { file }
}

pub fn Writer.add<T: Bytes<bytes.Anywhere>>(edit self, value: T) -> Block {
  if @buffer.size >= buffer_bytes { @flush() }
  start = @buffer.size
  bytes.encode_to(value, edit @buffer)
  encoded = @buffer[start..]
  Block { at: @written + start, size: encoded.size, checksum: crc.crc32c(0, encoded) }
}

// Once this returns, the file survives a power cut.
pub fn Writer.finish(edit self) {
  @flush()
  @file.sync()
}

fn Writer.flush(edit self) {
  @file.write_at(@written, @buffer)
  @written += @buffer.size
  @buffer.clear()
}

pub fn load<T: Bytes<bytes.Anywhere> + Owned>(file: io.File, block: Block) -> T {
  encoded = file.read_exact(block.at, block.size) else fail Damaged { file: file.name }
  if crc.crc32c(0, encoded) != block.checksum { fail Damaged { file: file.name } }
  bytes.try_decode<T>(encoded) else fail Damaged { file: file.name }
}

// A file has nothing but its blocks, so any more than their `total` size is damage too.
pub fn check_size(file: io.File, total: Int) {
  if file.size() != total { fail Damaged { file: file.name } }
}
