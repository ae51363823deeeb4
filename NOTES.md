# Notes

## Open questions about the spec
- The spec names both "household use" and "other use". One meter can't tell a shower from a hose,
  so they are one layer, "Household and other use".
- The spec gives no file formats. README.md has the ones that were chosen.

## Rules that must always hold
1. In every minute, the colored layers add up to what my meter measured.
2. No layer is ever negative.
3. Water that fits no zone is shown as other use, and isn't blamed on my sprinklers.
4. One odd run never gets a zone flagged. It takes more than one.
5. My zones are recognized even when the timer's clock is off.
6. I'm told about flow that never stops overnight, and not about a leak on a night when it stopped.
