// Compares a pool with the entries of a host's subuid file, and takes them over as leases.

part of pools

// A tenant and its range, as one line of a subuid file gives them.
pub data Entry { tenant: Tenant, range: Range }

pub Entry is Shown {
  fn text(self) -> Text { "{@tenant}:{@range.first}:{@range.size()}" }
}

// Returns an entry for each lease, lowest first.
pub fn Pool.leases(self) -> List<Entry> {
  @blocks.filter_map(block => match block.status {
    :leased(tenant) => Entry { tenant, range: block.range }
    :reserved | :quarantined(_) => none
  })
}
