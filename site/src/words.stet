// How the page names things. Rows and columns are counted from 1, as they are on the curb.
import ./dig { Refusal }

pub fn trench_letter(index: Int) -> Text { "{Char(u8(65 + index))}" }

pub table refusal(reason: Refusal) -> Str {
  :off_site     => "That's outside the site."
  :already_open => "That trench is already open."
  :under_car    => "A car is parked on that slab, and nobody can find its owner."
  :permit_spent => "The permit allows no more slabs."
}
