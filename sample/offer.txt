OFFER TO PURCHASE 14 ALDER LANE

Buyer shall deliver the earnest money within three (3) business days of acceptance.

Inspection is due ten days after acceptance, repairs five business days after inspection, and a final visit two days before closing.

Repairs must be finished before the final visit.

Closing is on February 16, 2027.

Possession is two days after closing.
