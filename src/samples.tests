// Gardens that the tests share.

pub const garden_file: Str = embed "../garden.json"
