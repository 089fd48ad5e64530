# Debt Relief Options

Screens a household for the debt relief procedures that a set of tables describes.

    stet build
    tmp/main demo/procedures.json demo/household.json
