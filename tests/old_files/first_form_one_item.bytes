…*ª6ùXdm¶abAa„¬|Svk<‘``bAa„¬|Svk<‘```