// The exports that the tests in command/ run the program on.
pub const broken_checkout: Str = embed "samples/broken_checkout.csv"
pub const bundle_in_control: Str = embed "samples/bundle_in_control.csv"
pub const bundle_in_treatment: Str = embed "samples/bundle_in_treatment.csv"
pub const clear_win: Str = embed "samples/clear_win.csv"
pub const early_days: Str = embed "samples/early_days.csv"
pub const fewer_visits: Str = embed "samples/fewer_visits.csv"
pub const large_gain: Str = embed "samples/large_gain.csv"
pub const lift_from_zero: Str = embed "samples/lift_from_zero.csv"
pub const lopsided: Str = embed "samples/lopsided.csv"
pub const lopsided_win: Str = embed "samples/lopsided_win.csv"
pub const many_subscribers: Str = embed "samples/many_subscribers.csv"
pub const modest_gain: Str = embed "samples/modest_gain.csv"
pub const new_page_loses: Str = embed "samples/new_page_loses.csv"
pub const no_control_buyers: Str = embed "samples/no_control_buyers.csv"
pub const one_price: Str = embed "samples/one_price.csv"
pub const short_of_min_lift: Str = embed "samples/short_of_min_lift.csv"
pub const ten_subscribers: Str = embed "samples/ten_subscribers.csv"
pub const two_prices: Str = embed "samples/two_prices.csv"
pub const unequal_accounts: Str = embed "samples/unequal_accounts.csv"
pub const visits_in_doubt: Str = embed "samples/visits_in_doubt.csv"
pub const win_with_harm: Str = embed "samples/win_with_harm.csv"

// Text can't be embedded with a byte-order mark, so this has none, and its test adds one.
pub const spreadsheet: Str = embed "samples/spreadsheet.csv"
