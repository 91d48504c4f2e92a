# reef

A Stet package that plans a reef tank's daily doses of calcium, alkalinity and magnesium.
