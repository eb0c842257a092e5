# Wax layers for batik designs

An HTTP store that checks a batik design's wax layers against its dye baths. SPEC.md has the brief.

    stet run        # serves it at http://127.0.0.1:8080
