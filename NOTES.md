# Notes

## Open questions
SPEC.md is a brief, so these are guesses that the owner should confirm.

- **Which file formats?** YAML, JSON, and `key = value` files (.env, .ini, .properties). TOML is
  refused.
- **Does a later file's list replace an earlier one?** A list whose entries all have names is merged
  by name, as in Kubernetes. Helm and Spring replace it, and `--replace-lists` does that.
- **Is 1GB 1000MB or 1024MB?** It's 1000MB, and 1GiB is 1024MiB. `m` means minutes, and never
  megabytes or millicores. A bare number has no unit, so `30` differs from `30s`.
- **Is 1.10 the same as 1.1?** Yes, unless either is in quotes, as a version should be.

## Rules that must always hold
1. Values that resolve to the same thing are never reported as drift.
2. A setting that's required to differ is flagged when it's identical.
3. A value that's marked secret never appears in the output, even inside another value.
4. A real difference is never passed over unless the team's expectations account for it.
5. Each surprise is listed under the lines that caused it, and not under a line that only passes
   the value on.
