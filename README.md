# Review Only the Difference

A software audit queue, as SPEC.md describes. So far it has accounts and roles.
