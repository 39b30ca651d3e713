// A job is a setup that has a number and a machine.
import big
import ./setups { Setup }

// The file may give a number of any size, and there's always one above it for a new setup.
pub type Number = big.Integer

pub data Job { number: Number, machine: Size, setup: Setup }
