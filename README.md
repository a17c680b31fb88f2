# sdcode

A sector-disk erasure code. It survives a dead drive and two unreadable sectors elsewhere, without
giving up a second whole drive to parity.
