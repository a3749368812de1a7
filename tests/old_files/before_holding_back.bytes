‡*ª6ùXdm6§¶IÞabEbirdsjEbirdsEheronCmapEwalksDnewsbƒ,KIÞÉêcEbirdsEwalksDnewsjEbirdsEwalksDnewsEheronCmap`¦Þ¬Ž¹Ebirds„¬|Svk<‘`EBirds`Ebirds„¬|Svk<‘aEheronFHerons`Ewalks„¬|Svk<‘bEbirdsCmapEWalks`Dnews„¬|Svk<‘`DNewsaEwalksEheron„¬|Svk<‘`Iheron.jpg`Cmap„¬|Svk<‘`Gmap.png`