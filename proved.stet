// The package's promises, as a caller would try them. Each makes the real calls, and is proved for
// every layout and all contents. None is worded in the terms of core/format.stet, so a slip there
// can't weaken them.

import ./core/format
import ./sdcode { Code, Position }

pub fn unpacking_undoes_packing(code: Code, data: [u8]) -> Bool {
  require data.size == code.layout.data_size()
  claim succeeds and result

  group = code.pack(data)
  unpacked = code.unpack(group)
  proof format.stores_one_thing(code.layout, group, unpacked, data)
  unpacked == data
}
