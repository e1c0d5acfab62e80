import codec

fn of_letters(algorithm: Algorithm, count: Int) -> Text {
  codec.hex(algorithm.digest("a".repeat(count)))
}

// The sizes are those at which the padding changes. The answers are from Python's hashlib.
test of_letters {
  :md5, 0     => "d41d8cd98f00b204e9800998ecf8427e"
  :md5, 55    => "ef1772b6dff9a122358552954ad0df65"
  :md5, 56    => "3b0c8ac703f828b04c6c197006d17218"
  :md5, 64    => "014842d480b571495a4a0363793f7367"
  :md5, 1000  => "cabe45dcc9ae5b66ba86600cca6b8ba8"
  :sha1, 0    => "da39a3ee5e6b4b0d3255bfef95601890afd80709"
  :sha1, 55   => "c1c8bbdc22796e28c0e15163d20899b65621d65a"
  :sha1, 56   => "c2db330f6083854c99d4b5bfb6e8f29f201be699"
  :sha1, 64   => "0098ba824b5c16427bd7a1122a5a442a25ec644d"
  :sha1, 1000 => "291e9a6c66994949b57ba5e650361e98fc36b1ba"
  :sha256, 3  => "9834876dcfb05cb167a5c24953eba58c4ac89b1adf57f28f2f9d09af107ee8f0"
}
