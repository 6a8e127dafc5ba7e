// Sample tables for Layout.parse. Tables can be joined, as in `layouts.german + layouts.keypad`.

pub module

const common: Str = embed "tables/common.txt"
const us_main: Str = embed "tables/us.txt"
const german_main: Str = embed "tables/german.txt"
const french_main: Str = embed "tables/french.txt"

pub const us: Text = us_main + common
pub const german: Text = german_main + common
pub const french: Text = french_main + common
pub const keypad: Str = embed "tables/keypad.txt"
