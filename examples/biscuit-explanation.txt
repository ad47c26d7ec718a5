EXPLANATION OF PAYMENT

For Dana Ortiz, about Biscuit
Invoice: Maple Vet 1187

Of the $845.49 charged, the policy pays $494.40 and leaves $351.09
unpaid.

Anything that isn't covered is set aside first. You pay the first
$250.00 of covered charges in each policy year, which is the deductible.
The policy then repays 80% of the rest, up to any yearly limits.

Each charge, in the order that it was settled
------------------------------------------------------------------------
Stitches (2026-06-12, injury care)
  Billed as part of "Stitches and checkup".
  Charged ...................................................... $350.50
  Deductible .................................................. -$160.00
    $160.00 of the $250.00 for the year was still due.
  Your share ................................................... -$38.10
    The policy repays 80% of $190.50, which is $152.40.
  Paid ......................................................... $152.40

Leg X-rays (2026-06-12, injury care)
  Charged ...................................................... $240.00
  Your share ................................................... -$48.00
    The policy repays 80% of $240.00, which is $192.00.
  Paid ......................................................... $192.00

Vaccinations (2026-06-12, routine care)
  Charged ...................................................... $135.00
  Your share ................................................... -$27.00
    The policy repays 80% of $135.00, which is $108.00.
  Paid ......................................................... $108.00

Checkup (2026-06-12, routine care)
  Billed as part of "Stitches and checkup".
  Charged ....................................................... $65.00
  Your share ................................................... -$13.00
    The policy repays 80% of $65.00, which is $52.00.
  Over limit ................................................... -$10.00
    $42.00 was left of the $150.00 yearly limit for routine care.
  Paid .......................................................... $42.00

Kibble, 12 lb (2026-06-12, food)
  Charged ....................................................... $54.99
  Not covered .................................................. -$54.99
    The policy doesn't cover food.
  Paid ........................................................... $0.00

The whole invoice
------------------------------------------------------------------------
  Charged ...................................................... $845.49
  Not covered .................................................. -$54.99
  Deductible .................................................. -$160.00
  Your share .................................................. -$126.10
  Over a category's limit ...................................... -$10.00
  Paid ......................................................... $494.40

What remains for the policy year from 2026-03-01
------------------------------------------------------------------------
These amounts count this invoice and the earlier ones only.
  Deductible still due, of $250.00 ............................... $0.00
  All claims, of a limit of $5,000.00 ........................ $4,505.60
  Injury, of a limit of $3,000.00 ............................ $2,655.60
  Dental, of a limit of $500.00 ................................ $500.00
  Routine, of a limit of $150.00 ................................. $0.00
