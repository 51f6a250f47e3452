# Notes

## Open questions
SPEC.md is a short brief. These are the choices that its owner is likeliest to want changed.
- **Do transactions outlive a killed server?** Here they don't. Claims and grants are only in the
  server's memory, so every edit that wasn't committed is abandoned, even if its client lives on.
- **Whose disk holds the logs?** The server's. An edit that a killed client never sent dies with it,
  so the server can't list it.
- **How large is a page?** 4,096 bytes, with 64 slots and 3,312 bytes for their records.

## Rules that must always hold
1. Returning an old copy of a page never erases another client's committed edit.
2. Free bytes are granted only while all outstanding grants could fit together.
3. Only committed records reach the merged page, whatever order the copies arrive in.
4. While I have claimed a record, nobody else can claim or change it.
5. Once I'm told that my edits are committed, they survive any kill. A commit is never half kept.
6. An edit that I sent, and that a kill kept me from committing, is listed as abandoned.
7. However I rearrange my copy, every record in it stays the same.
