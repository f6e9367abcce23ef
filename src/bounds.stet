// How large a sum can get. These aren't limits on a menu or an order. They follow from the types,
// and claims use them to show that a Total, which holds less than 2^127, never overflows.
import ./menu { Total }

// The most items that any list can have in Stet, which is 2^48. A list in a proof has no such
// limit, so a lemma has to ask for it.
pub const max_items = Size.max_items()

// The sum of one list of prices or of minutes: at most 2^48 items, each of them below 2^63.
pub const max_sum: Total = 1 << 111

// At most 2^56 extra minutes can be asked for, and rounding up adds less than a block of 2^56.
pub const max_extra_minutes: Total = 1 << 57

// At most 2^56 blocks of one minute, each at a price below 2^63.
pub const max_extra_price: Total = 1 << 119

// The extra time, and less than as much again for the rest: four lists, the set and the surcharge.
// It can still be multiplied by a tax rate of 100, which is below 2^7.
pub const max_subtotal: Total = 1 << 120
