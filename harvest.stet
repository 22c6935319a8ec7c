// Sets each time slot's activity level from a learned pattern of income and a limited store, so
// that a device keeps working through lean stretches.

pub module

import ./src/autonomy
import ./src/devices
import ./src/forecasting
import ./src/holds
import ./src/planner
import ./src/planning
import ./src/plans
import ./src/storage

pub type Amount = storage.Amount
pub type Ppm = storage.Ppm
pub type Losses = storage.Losses
pub type Store = storage.Store
pub type Flow = storage.Flow

pub type Device = devices.Device
pub type DeviceError = devices.DeviceError
pub type OverCapacity = devices.OverCapacity

pub type Stretch = autonomy.Stretch
pub type Autonomy = autonomy.Autonomy
pub type AutonomyError = autonomy.AutonomyError

pub type CarryOver = planning.CarryOver
pub type Plan = plans.Plan
pub type Slot = plans.Slot
pub type Prediction = plans.Prediction

pub type Count = forecasting.Count
pub type Learning = forecasting.Learning
pub type Forecaster = forecasting.Forecaster

pub type Hold = holds.Hold
pub type RunningHold = holds.RunningHold

pub type Horizon = planner.Horizon
pub type CycleMismatch = planner.CycleMismatch
pub type Planner = planner.Planner

// Plans once, from a forecast of your own: a slot for each of `incomes`, starting with `stored`.
pub fn plan(
  device: Device,
  stored: Amount,
  incomes: [Amount],
  carry_over: CarryOver = CarryOver {},
) -> Plan fails OverCapacity {
  claim fails == (max(stored, carry_over.amount) > device.store.capacity)
  claim if succeeds { result == planning.plan(device, stored, incomes, carry_over) }

  devices.check_fits(device.store, stored)
  devices.check_fits(device.store, carry_over.amount)
  planning.plan(device, stored, incomes, carry_over)
}
