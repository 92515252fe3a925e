# thanks

Fills Korean thank-you scripts with fan nicknames. SPEC.md describes it.
