// Allocates unbroken ranges of subordinate user IDs, and quarantines the ones that are released.
//
// This is what other projects import. Start with Pool. The command is in src/main.stet.

pub module

must only panic explicitly

import ./src/ids
import ./src/pools

pub type Id = ids.Id
pub type Count = ids.Count
pub type Range = ids.Range

pub type Pool = pools.Pool
pub type Tenant = pools.Tenant
pub type WaitingPeriod = pools.WaitingPeriod
pub type ReleaseNumber = pools.ReleaseNumber
pub type Release = pools.Release
pub type Resized = pools.Resized
pub type Room = pools.Room
pub type Block = pools.Block
pub type Status = pools.Status
pub type Quarantine = pools.Quarantine
pub type Refusal = pools.Refusal
pub type Entry = pools.Entry
pub type Verdict = pools.Verdict
pub type Finding = pools.Finding
pub type Imported = pools.Imported
