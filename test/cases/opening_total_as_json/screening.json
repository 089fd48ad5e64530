{
  "client": "Ana",
  "date": "2027-01-09",
  "total_owed": 2200.00,
  "options": [
    {
      "procedure": "Plan",
      "status": {
        "opens_on": "2027-04-16"
      },
      "barriers": [
        {
          "cause": "nothing_covered",
          "lapses_on": "2027-04-16"
        }
      ],
      "covered": 0.00,
      "surviving": 2200.00,
      "debts": [
        {
          "name": "Income tax",
          "balance": 2000.00,
          "covered": 0.00,
          "surviving": 2000.00,
          "survives_because": [
            {
              "too_recent": {
                "amount": 2000.00,
                "from": "2027-04-16"
              }
            }
          ],
          "still_liable": []
        },
        {
          "name": "Road tax",
          "balance": 200.00,
          "covered": 0.00,
          "surviving": 200.00,
          "survives_because": [
            "age_unknown"
          ],
          "still_liable": []
        }
      ],
      "belongings": [],
      "exemptions": [],
      "may_protect_more": false,
      "budget": {
        "income": 250.00,
        "ignored_income": 0.00,
        "spending": [],
        "surplus": 250.00
      },
      "flags": [],
      "cost": {
        "fee": 50.00,
        "sales": 0.00,
        "payments": 0.00,
        "total": 50.00,
        "total_on_opening": 1550.00,
        "monthly": 0.00,
        "months": 0,
        "last_payment": 0.00,
        "charge": 0.00,
        "written_off": 0.00,
        "debts": [
          {
            "name": "Income tax",
            "paid": 0.00,
            "written_off": 0.00
          },
          {
            "name": "Road tax",
            "paid": 0.00,
            "written_off": 0.00
          }
        ]
      }
    },
    {
      "procedure": "Small plan",
      "status": "blocked",
      "barriers": [
        {
          "cause": {
            "age_unknown": "Road tax"
          }
        },
        {
          "cause": "nothing_covered",
          "lapses_on": "2027-04-16"
        }
      ],
      "covered": 0.00,
      "surviving": 2200.00,
      "debts": [
        {
          "name": "Income tax",
          "balance": 2000.00,
          "covered": 0.00,
          "surviving": 2000.00,
          "survives_because": [
            {
              "too_recent": {
                "amount": 2000.00,
                "from": "2027-04-16"
              }
            }
          ],
          "still_liable": []
        },
        {
          "name": "Road tax",
          "balance": 200.00,
          "covered": 0.00,
          "surviving": 200.00,
          "survives_because": [
            "age_unknown"
          ],
          "still_liable": []
        }
      ],
      "belongings": [],
      "exemptions": [],
      "may_protect_more": false,
      "budget": {
        "income": 250.00,
        "ignored_income": 0.00,
        "spending": [],
        "surplus": 250.00
      },
      "flags": []
    }
  ]
}
