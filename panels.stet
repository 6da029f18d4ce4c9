// Decides whether to repair or replace each damaged panel of a car, and whether it's a total loss.
// This is all that the library shows to its callers. The work is done in src/.
pub module

import ./src/billing
import ./src/choosing
import ./src/damage
import ./src/estimate as estimating
import ./src/geometry
import ./src/inspection
import ./src/job as jobs
import ./src/measure
import ./src/money
import ./src/orders
import ./src/paintless
import ./src/report
import ./src/results
import ./src/shapes
import ./src/shop as shops

must only panic explicitly

// Judges each damaged panel of the job, and prices the result.
pub fn estimate(shop: Shop, job: Job) -> Estimate fails ShopError | JobError | TooCostly {
  claim if estimating.estimate(shop, job) returns inner {
    succeeds and result == inner
  } else {
    fails
  }

  estimating.estimate(shop, job)
}

// Words an estimate for people, as the command prints it.
pub fn as_text(result: Estimate) -> Text { report.as_text(result) }

// What the shop supplies.
pub type Shop = shops.Shop
pub type Material = shops.Material
pub type Limits = shops.Limits
pub type Panel = shops.Panel
pub type Paintless = shops.Paintless
pub type PriceRow = shops.PriceRow
pub type Part = shops.Part

// What the estimator draws.
pub type Job = jobs.Job
pub type Mark = damage.Mark
pub type Kind = damage.Kind
pub type Shape = shapes.Shape
pub type Circle = shapes.Circle
pub type Line = shapes.Line
pub type Corners = shapes.Corners
pub type Points = shapes.Points
pub type Point = geometry.Point

// What comes back.
pub type Estimate = results.Estimate
pub type Outcome = results.Outcome
pub type Verdict = results.Verdict
pub type Action = orders.Action
pub type Damage = damage.Damage
pub type Reason = results.Reason
pub type ZoneContact = inspection.ZoneContact
pub type Excess = inspection.Excess
pub type Measure = inspection.Measure
pub type Comparison = choosing.Comparison
pub type Assessment = paintless.Assessment
pub type PaintlessFailure = paintless.Failure
pub type UnsuitableMark = paintless.UnsuitableMark
pub type TooManyDents = paintless.TooManyDents
pub type Bill = billing.Bill
pub type Charge = billing.Charge
pub type Task = billing.Task

// Why a job is refused.
pub type ShopError = shops.ShopError
pub type JobError = jobs.JobError
pub type TooCostly = money.TooCostly

// Lengths and amounts.
pub type Coordinate = geometry.Coordinate
pub type Millimeters = geometry.Millimeters
pub type Diameter = shapes.Diameter
pub type Span = measure.Span
pub type Length = measure.Length
pub type Depth = damage.Depth
pub type Tenths = damage.Tenths
pub type Money = money.Money
pub type Price = money.Price
pub type Value = jobs.Value
pub type Percent = jobs.Percent
pub type Hundredths = jobs.Hundredths
