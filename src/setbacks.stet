// Telling the managers whom an edit, a drag or a swap puts back.
