// Which part of a list goes on a page. Any number gets one: past the end, it's the last.

pub data Page { number: Size, page_count: Size, from: Size, to: Size }

pub fn find(wanted: Int, item_count: Size, page_size: Size) -> Page {
  page_count = max(1, item_count.ceil_div(page_size))
  number = wanted.clamp(1, page_count)
  Page {
    number,
    page_count,
    from: (number - 1) * page_size,
    to: min(number * page_size, item_count),
  }
}
