// Undoes the compression that a site used for a transfer, which the archive keeps as it was.
import gzip
import ./address { Address }
import ./formats

pub type Unpacked = as_sent | unpacked(List<u8>) | cut_off | unreadable

// `encoding` is the Content-Encoding of the answer from `url`.
pub fn undo(body: [u8], encoding: Str, url: Str) -> Unpacked {
  format: gzip.Format = match encoding.lower_ascii() {
    "gzip" | "x-gzip" if begins_gzip(body) => :gzip
    "deflate" => if begins_zlib(body) { :zlib } else { :raw }  // Servers sent both.
    "br" | "zstd" | "compress" | "x-compress" => return :unreadable
    else => return :as_sent
  }

  plain = gzip.decompress(body, Size.largest(), format, allow_trailing_data: true) catch problem {
    return if problem == :truncated { :cut_off } else { :unreadable }
  }

  // Apache gave a .gz file's own compression as that of its transfer.
  is_gzip_file = Address.parse(url) is some(at) and at.extension() is "gz" | "tgz"
  if format == :gzip and is_gzip_file and not begins_gzip(plain) and not may_be_stand_in(plain) {
    :as_sent
  } else {
    :unpacked(plain)
  }
}

// No text begins with this byte, so it's enough even if the rest was cut off.
fn begins_gzip(body: [u8]) -> Bool { body is [0x1f, ..] }

// As in RFC 1950.
fn begins_zlib(body: [u8]) -> Bool {
  body.be16(0) is some(header) and (header & 0x0f00) == 0x0800 and header % 31 == 0
}

// An error page or a picture in a release's place has to be unpacked to be recognized.
fn may_be_stand_in(body: [u8]) -> Bool {
  if formats.sniff(body) is some(format) and format.is_picture() { return true }
  body.trim_start().starts_with("<") or (body.size < tar_block_size and not body.has(0))
}

const tar_block_size = 512
