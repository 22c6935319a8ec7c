// Sets each time slot's activity level from a learned pattern of income and a limited store, so
// that a device keeps working through lean stretches.

pub module

import ./src/storage

pub type Amount = storage.Amount
pub type Ppm = storage.Ppm
pub type Losses = storage.Losses
pub type Store = storage.Store
pub type Flow = storage.Flow
