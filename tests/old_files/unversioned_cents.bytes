‡*ª6ùXdm6§¶IÞabCteabCtea``¡Þ¬Ž¹Ctea„¬|Svk<‘`nN,`