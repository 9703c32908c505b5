// The format of a compressed page. Its first byte is a marker, which says what follows:
//
//   0  blank   nothing. Every byte of the page is zero
//   1  stored  the page's 4,096 bytes, as they are

pub const page_size = 4096
pub const words_per_page = page_size / 4

pub const blank_marker: u8 = 0
pub const stored_marker: u8 = 1
