# Notes

## Open questions
- **May the administrator confirm before the waiting period is over?** The spec asks for both and gives no order, so either order is accepted. A process that outlived its container could still write files after an early confirmation.
- **Can a reservation be taken back?** The spec doesn't say so, and there's no way to. Reserved IDs may own files too, so they would have to pass through quarantine.
- **May a tenant hold several ranges?** The spec says that each container borrows "a block", so a tenant holds one at a time.

## Rules that must always hold
1. No ID that I hold is reserved, outside the pool, or held by another tenant.
2. I get one unbroken range of exactly the size that I asked for, and it's mine until it's released.
3. Nobody is given a released ID until the waiting period has passed and the administrator has confirmed that its files are gone.
4. I'm only refused for lack of room if no single gap is large enough, and I'm told truly whether quarantined space would have made it fit.
5. A request that's refused changes nothing.
6. What a command has reported is never forgotten, whether the host crashes, two commands run at once or the state file is damaged.
