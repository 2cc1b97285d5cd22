// Keeps running balances across a network of meters and stores, and tells a probable leak from a
// meter that reads wrong.

pub module

import ./src/network

pub const outside: Str = network.outside

pub type Network = network.Network
pub type Percent = network.Percent
pub type Problem = network.Problem
pub type Reading = network.Reading
pub type Tolerance = network.Tolerance
